patch ground red at 0 0
  ###
patch dot blue at 1 0
  #
