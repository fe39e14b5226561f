// The zoos that can be played. levels.tests has a way to sweep each one clean.

pub data Level {
  name: Text,
  tip: Text = "",
  patrols: Size,
  lookouts: Size,
  // How many gates can be closed at once.
  padlocks: Size,
  seconds: Size,
  drawing: Text,
}

pub const all: List<Level> = [petting_corner, savanna_walk, the_wetlands]

const petting_corner = Level {
  name: "Petting Corner",
  tip: "Shut the gates around the pond, sweep up both sides, then search the pond.",
  patrols: 2,
  lookouts: 1,
  padlocks: 3,
  seconds: 480,
  drawing: """
    ##########################################################
    ##########################################################
    ########                                          ########
    ########  ,,,,,,,,,,,,,,,,,,  ,,,,,,,,,,,,,,,,,,  ########
    ####      ,,,,,,,,,,,,,,,,,,  ,,,,,,,,,,,,,,,,,,      ####
    ####  ##  ,,,,,GOATS,,,,,,,,[],,,,,,RABBITS,,,,,  ##  ####
    ########  ,,,,,,,,,,,,,,          ,,,,,,,,,,,,,,  ########
    ########  ,,,,,,,,,,,,,,  ~~~~~~  ,,,,,,,,,,,,,,  ########
    ########        []        ~~~~~~        []        ########
    ########  ,,,,,,,,,,,,,,  ~~~~~~  ,,,,,,,,,,,,,,  ########
    ########  ,,,,,,,,,,,,,,          ,,,,,,,,,,,,,,  ########
    ####  ##  ,,,,ALPACAS,,,,,,,  ,,,,,,,PONIES,,,,,  ##  ####
    ####      ,,,,,,,,,,,,,,,,,,  ,,,,,,,,,,,,,,,,,,      ####
    ########  ,,,,,,,,,,,,,,,,,,  ,,,,,,,,,,,,,,,,,,  ########
    ########            []              []            ########
    ##########################  @@  ##########################
    ##########################################################
    """,
}

const savanna_walk = Level {
  name: "Savanna Walk",
  tip: "One patrol can chase her around a pen all day. It takes two to close a ring.",
  patrols: 3,
  lookouts: 1,
  padlocks: 3,
  seconds: 600,
  drawing: """
    ##########################################################
    ##                []                  []                ##
    ##  ,,,,,,,,,,,,  ##  ,,,,,,,,,,,,,,  ##  ,,,,,,,,,,,,  ##
    ##  ,,,LIONS,,,,      ,,,GIRAFFES,,,      ,,,RHINOS,,,  ##
    ##  ,,,,,,,,,,,,  ##  ,,,,,,,,,,,,,,  ##  ,,,,,,,,,,,,  ##
    ##  ,,,,,,,,,,,,  ##                  ##  ,,,,,,,,,,,,  ##
    ##                ##    ~~~~~~~~~~    ##                ##
    ########[]##########    ~~~~~~~~~~    ##########[]########
    ##                []    ~~~~~~~~~~    []                ##
    ##  ,,,,,,,,,,,,  ##                  ##  ,,,,,,,,,,,,  ##
    ##  ,,,,,,,,,,,,  ##########  ##########  ,,,,,,,,,,,,  ##
    ##  ,,,HIPPOS,,,  ##      ##  ##      ##  ,,MEERKATS,,  ##
    ##  ,,,,,,,,,,,,  ##  ##          ##  ##  ,,,,,,,,,,,,  ##
    ##                ##########  ##########                ##
    ######  ######      []              []      ######  ######
    ##          ##############  @@  ##############          ##
    ##########################################################
    """,
}

const the_wetlands = Level {
  name: "The Wetlands",
  tip: "A lookout sees across water, and can hold several boardwalks at once.",
  patrols: 2,
  lookouts: 2,
  padlocks: 2,
  seconds: 600,
  drawing: """
    ##########################################################
    ##            []              ##              []        ##
    ##  ,,,,,,,,  ##    ~~~~~~    ##  ,,,,,,,,,,  ##  ####  ##
    ##  ,OTTERS,        ~~~~~~        ,,TAPIRS,,      ##    ##
    ##  ,,,,,,,,  ##    ~~~~~~    ##  ,,,,,,,,,,  ##  ##  ####
    ##            ##              ##              ##        ##
    ######  ##############[]############  ##############  ####
    ##              ~~~~~~  ~~~~~~~~~~~~  ~~~~~~            ##
    ##  ,,,,,,,,,,  ~~~~~~  ~~~~~~~~~~~~  ~~~~~~  ,,,,,,,,  ##
    ##  FLAMINGOS,                                ,CRANES,  ##
    ##  ,,,,,,,,,,  ~~~~~~~~~~~~  ~~~~~~~~~~~~~~  ,,,,,,,,  ##
    ##              ~~~~~~~~~~~~  ~~~~~~~~~~~~~~            ##
    ####[]######  ##############  ##############  ######[]####
    ##        ##      ,,,,,,,,      ,,,,,,,,,,    ##        ##
    ##  ####  ##  ##  ,CROCS,,      ,PELICANS,  ####  ####  ##
    ##            ##            @@              []          ##
    ##########################################################
    """,
}
