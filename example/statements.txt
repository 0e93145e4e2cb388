Ada Okafor, Physics 101
Grade so far: 77.68% (C)

Homework (weight 30): 137 of 160, 85.62%
  Warm-up       2 of 10
  Motion      50 of 100  dropped
  Energy      90 of 100
  Lab report   45 of 50  protected

Quizzes (weight 20): 17 of 20, 85.00%
  Quiz 1  17 of 20
  Quiz 2   excused

Exams (weight 50): 70 of 100, 70.00%
  Midterm  70 of 100
  Final      to come

Final grade with 0 on all that's to come: 56.68% (F)
Final grade with full marks on it: 86.68% (B)

Score needed on Final:
  D     17 of 150
  C     67 of 150
  B    117 of 150
  A  out of reach

------------------------------------------------------------

Ben Ruiz, Physics 101
Grade so far: 89.13% (B)

Homework (weight 30): 226.5 of 260, 87.11%
  Warm-up        10 of 10
  Motion      92.5 of 100
  Energy       104 of 100  extra credit
  Lab report     20 of 50  protected

Quizzes (weight 20): 19 of 20, 95.00%
  Quiz 1  12 of 20  dropped
  Quiz 2  19 of 20

Exams (weight 50): 88 of 100, 88.00%
  Midterm  88 of 100
  Final      to come

Final grade with 0 on all that's to come: 62.73% (D)
Final grade with full marks on it: 92.73% (A)

Score needed on Final:
  C   37 of 150
  B   87 of 150
  A  137 of 150

------------------------------------------------------------

Chen Wei, Physics 101
Grade: 89.28% (B)

Homework (weight 30): 142 of 160, 88.75%
  Warm-up       9 of 10
  Motion      85 of 100
  Energy       0 of 100  dropped
  Lab report   48 of 50  protected

Quizzes (weight 20): no scores, so it's left out
  Quiz 1  excused
  Quiz 2  excused

Exams (weight 50): 224 of 250, 89.60%
  Midterm   91 of 100
  Final    133 of 150
