expect disagreement(:row_count(1, 2))
  == "the readers disagree: the new one finds 1 row, and the old one 2"

expect disagreement(:refusal(3, none))
  == "the readers disagree: the new one refuses line 3, and the old one accepts the log"
