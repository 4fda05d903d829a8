patch heart red at 0 0
  ##
patch moon white at 3 0
  ##
