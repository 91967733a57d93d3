// Plans how a small team can clear every edge of a network, when contamination creeps back through
// any node that's left unguarded.

pub module

import ./src/network as networks
import ./src/plan as plans
import ./src/replay as replays

pub type Network = networks.Network
pub type Edge = networks.Edge
pub type NoSuchNode = networks.NoSuchNode

pub type Move = plans.Move
pub type Plan = plans.Plan

pub type Replay = replays.Replay
pub type Leak = replays.Leak
pub type IllegalMove = replays.IllegalMove
pub type Fault = replays.Fault
