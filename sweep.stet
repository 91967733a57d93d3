// Plans how a small team can clear every edge of a network, when contamination creeps back through
// any node that's left unguarded.

pub module
