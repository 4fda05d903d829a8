patch left red at 0 0
  ##
patch middle white at 1 0
  ##
patch right red at 5 0
  ##
