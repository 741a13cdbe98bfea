// The files that several of the end-to-end tests use.

pub const example_matchups: [u8] = embed "../../examples/matchups.csv"
pub const example_tweaks: [u8] = embed "../../examples/tweaks.csv"

// The example's first four factions, of which Swarm isn't worth playing.
pub const four_factions = """
  Faction,Knights,Raiders,Mages,Swarm
  Knights,50,60,42,56
  Raiders,40,50,62,51
  Mages,58,38,50,46
  Swarm,44,49,54,50
  """

pub const a_beats_b = """
  F,A,B
  A,-,55
  B,45,-
  """

pub const a_beats_all = """
  F,A,B,C,D
  A,-,53,53,54
  B,47,-,49,45
  C,47,51,-,58
  D,46,55,42,-
  """

// Each faction has a third of the equilibrium.
pub const even_cycle = """
  Faction,Elves,Orcs,Dwarves
  Elves,50,60,40
  Orcs,40,50,60
  Dwarves,60,40,50
  """

// Elves are worth playing, but in only 1 game of 41.
pub const rare_elves = """
  Faction,Elves,Orcs,Dwarves
  Elves,50,70,30
  Orcs,30,50,51
  Dwarves,70,49,50
  """
