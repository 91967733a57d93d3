// Plans how a small team can clear every edge of a network, when contamination creeps back through
// any node that's left unguarded.

pub module

import ./src/network

pub type Network = network.Network
pub type Edge = network.Edge
pub type NoSuchNode = network.NoSuchNode
