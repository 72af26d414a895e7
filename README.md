# Which Baby Was That

A gentle deduction game for the terminal. Read two sleepy parents' notes, and work out which triplet is now in which crib.
