// The zoos that can be played.

pub data Level {
  name: Text,
  patrols: Size,
  lookouts: Size,
  // How many gates can be closed at once.
  padlocks: Size,
  seconds: Size,
  drawing: Text,
}

pub const petting_corner = Level {
  name: "Petting Corner",
  patrols: 2,
  lookouts: 1,
  padlocks: 3,
  seconds: 480,
  drawing: """
    ##########################################################
    ##########################################################
    ########                                          ########
    ########  ,,,,,,,,,,,,,,,,,,  ,,,,,,,,,,,,,,,,,,  ########
    ####      ,,,,,,,,,,,,,,,,,,  ,,,,,,,,,,,,,,,,,,      ####
    ####  ##  ,,,,,GOATS,,,,,,,,[],,,,,,RABBITS,,,,,  ##  ####
    ########  ,,,,,,,,,,,,,,          ,,,,,,,,,,,,,,  ########
    ########  ,,,,,,,,,,,,,,  ~~~~~~  ,,,,,,,,,,,,,,  ########
    ########        []        ~~~~~~        []        ########
    ########  ,,,,,,,,,,,,,,  ~~~~~~  ,,,,,,,,,,,,,,  ########
    ########  ,,,,,,,,,,,,,,          ,,,,,,,,,,,,,,  ########
    ####  ##  ,,,,ALPACAS,,,,,,,  ,,,,,,,PONIES,,,,,  ##  ####
    ####      ,,,,,,,,,,,,,,,,,,  ,,,,,,,,,,,,,,,,,,      ####
    ########  ,,,,,,,,,,,,,,,,,,  ,,,,,,,,,,,,,,,,,,  ########
    ########            []              []            ########
    ##########################  @@  ##########################
    ##########################################################
    """,
}
