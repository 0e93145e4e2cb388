{
  "name": "Physics 101",
  "categories": [
    {
      "name": "Homework",
      "weight": 30,
      "drops": 1,
      "assignments": [
        { "name": "Warm-up", "points": 10 },
        { "name": "Motion", "points": 100 },
        { "name": "Energy", "points": 100 },
        { "name": "Lab report", "points": 50, "protected": true }
      ]
    },
    {
      "name": "Quizzes",
      "weight": 20,
      "drops": 1,
      "assignments": [
        { "name": "Quiz 1", "points": 20 },
        { "name": "Quiz 2", "points": 20 }
      ]
    },
    {
      "name": "Exams",
      "weight": 50,
      "assignments": [
        { "name": "Midterm", "points": 100 },
        { "name": "Final", "points": 150 }
      ]
    }
  ],
  "remaining_exam": "Final",
  "letters": { "A": 90, "B": 80, "C": 70, "D": 60, "F": 0 }
}
