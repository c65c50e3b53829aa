// A made-up crossing with the mistakes that cold hands make: a letter O for a zero, a depth with
// an extra zero, a 6 for a 7 on the tape, and strides that lengthened in the fast water. The eddy
// by the right bank is real.
pub const notes = """
  Alder Creek ford
  tape depth velocity
  0.6  0     0     LEW
  1.0  0.14  0.09
  1.4  0.23  0.19
  1.8  0.31  0.3O
  2.2  0.38  0.39
  2.6  0.46  0.47
  3.0  0.052 0.56
  3.3  0.57  0.63
  3.6  0.63  0.71
  3.9  0.68  0.78
  4.2  0.73  0.86
  4.8  0.76  0.91
  5.2  0.71  0.82
  5.5  0.66  0.74
  5.8  0.59  0.63
  6.2  0.52  0.51
  6.6  0.44  0.37
  7.0  0.39  0.24
  6.4  0.34  0.15
  7.8  0.31  -0.08 eddy
  8.2  0.24  -0.16 eddy
  8.7  0     0     REW
  """
