// The zoos that can be played.

pub const petting_corner = """
  ##########################################################
  ##########################################################
  ########                                          ########
  ########  ,,,,,,,,,,,,,,,,,,  ,,,,,,,,,,,,,,,,,,  ########
  ####      ,,,,,,,,,,,,,,,,,,  ,,,,,,,,,,,,,,,,,,      ####
  ####  ##  ,,,,,GOATS,,,,,,,,[],,,,,,RABBITS,,,,,  ##  ####
  ########  ,,,,,,,,,,,,,,          ,,,,,,,,,,,,,,  ########
  ########  ,,,,,,,,,,,,,,  ~~~~~~  ,,,,,,,,,,,,,,  ########
  ########        []        ~~~~~~        []        ########
  ########  ,,,,,,,,,,,,,,  ~~~~~~  ,,,,,,,,,,,,,,  ########
  ########  ,,,,,,,,,,,,,,          ,,,,,,,,,,,,,,  ########
  ####  ##  ,,,,ALPACAS,,,,,,,  ,,,,,,,PONIES,,,,,  ##  ####
  ####      ,,,,,,,,,,,,,,,,,,  ,,,,,,,,,,,,,,,,,,      ####
  ########  ,,,,,,,,,,,,,,,,,,  ,,,,,,,,,,,,,,,,,,  ########
  ########            []              []            ########
  ##########################  @@  ##########################
  ##########################################################
  """
