# What bench/paper.py times. A third of the lines that have digits are marked to be scrolled too,
# which takes in each kind of question.

# Fractions
q1 = 1/3 + 2/7
q2 = (3/4 - 1/6) * 5/9
q3 = 22/7 - 3.14
q4 = (1 + 1/2 + 1/3 + 1/4) / (5 - 2/11)  # scrolled
q5 = 0.125 * 17 / 97
q6 = 355/113

# Roots
q7 = sqrt(2)  # scrolled
q8 = sqrt(3) + sqrt(5)
q9 = (1 + sqrt(5)) / 2
q10 = cbrt(7)  # scrolled
q11 = root(10, 5) - 1/3
q12 = sqrt(2 + sqrt(3)) / cbrt(2.5)

# Powers
q13 = 2^0.3  # scrolled
q14 = 1.05^30
q15 = (2/3)^(3/4)
q16 = 2^sqrt(2)  # scrolled
q17 = pi^e
q18 = (1 + sqrt(2))^7

# Exponentials
q19 = e  # scrolled
q20 = exp(0.5) - 1
q21 = exp(-2/3) * 5
q22 = exp(pi * sqrt(163))  # scrolled
q23 = (exp(2) - exp(-2)) / 2
q24 = exp(sqrt(2))

# Logarithms
q25 = ln(2)  # scrolled
q26 = log(7)
q27 = ln(3.5) + ln(2/7) / 3
q28 = log(5, 3)  # scrolled
q29 = ln(1 + sqrt(2))
q30 = ln(pi) / ln(10)

# Trigonometry
q31 = sin(1)  # scrolled
q32 = cos(20 * deg)
q33 = tan(0.7)
q34 = sin(37 * deg) * cos(12 * deg) + 1/2  # scrolled
q35 = atan(1/3)
q36 = asin(0.3) / deg
q37 = acos(2/3)  # scrolled

# Whole numbers in disguise, which are undecided. The screen would have nothing to scroll.
q38 = sin(1)^2 + cos(1)^2
q39 = exp(ln(2))
q40 = ln(8) / ln(2)
q41 = (1 + sqrt(2)) * (1 - sqrt(2))
