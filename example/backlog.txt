For the unfinished tickets
  now at review              1
  will end in solved      0.78  52/67
  will end in abandoned   0.22  15/67
  still to spend         43.51  2915/67
