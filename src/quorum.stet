// More than two thirds of the nodes. If fewer than a third cheat, any two quorums share an honest
// node, and the honest nodes make a quorum by themselves.
pub fn is_quorum(count: Size, nodes: Size) -> Bool { 3 * count > 2 * nodes }

expect is_quorum(3, 4) and not is_quorum(2, 4)
expect is_quorum(5, 6) and not is_quorum(4, 6)
