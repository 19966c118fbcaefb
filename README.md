# Who is stuck in lab
A teaching assistant's board, which reads the results of a course's practice checker.
