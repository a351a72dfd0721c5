// Laws that take several calls to state, made through the package's public calls. They're in laws/,
// and are only here for their proofs, so users can't import them.

part laws/graphs, laws/views, laws/histories

import ./stablegraph { Arrow, Arrows, Compaction, Edge, Graph, History, Node, View, ViewArrows }
