"""Finds the drops that leave the highest average, by testing candidates (Dinkelbach's method).

A score's surplus is what it earned, less what it would have earned at the candidate average. A set
of scores beats the candidate exactly when its surpluses add up to more than zero. So the set with
the best chance is the one without the most negative surpluses. If that set beats the candidate,
its average is the next candidate. If it doesn't, no set does.
"""
from __future__ import annotations

from fractions import Fraction

from stet import Score


def average(scores: list[Score]) -> Fraction:
    return Fraction(sum(score.earned for score in scores), sum(score.possible for score in scores))


def most_harmful(scores: list[Score], allowance: int, candidate: Fraction) -> set[int]:
    """Returns the ids of the scores that fall furthest short. A tie goes to the lower id."""
    # Each surplus is multiplied by the denominator. That keeps its order and its sign, and whole
    # numbers sort much faster than Fractions.
    numerator, denominator = candidate.as_integer_ratio()
    surpluses = sorted(
        (score.earned * denominator - numerator * score.possible, score.id)
        for score in scores
        if not score.is_protected
    )
    return {score_id for surplus, score_id in surpluses[:allowance] if surplus < 0}


def best_drops(scores: list[Score], allowance: int) -> list[int]:
    if not scores or allowance == 0:
        return []

    candidate = average(scores)
    while True:
        # The candidate is the average of some of the scores. One of those has a surplus of zero or
        # more, so there's always a score left.
        dropped = most_harmful(scores, allowance, candidate)
        reached = average([score for score in scores if score.id not in dropped])
        if reached <= candidate:
            return sorted(dropped)
        candidate = reached
