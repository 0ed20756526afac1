// How many nodes there are, and how many of them may lie.

// A node's position in its group, from 0.
pub type NodeId = Size

pub type Group { pub readonly size: Size, pub readonly liars: Size }
  claim @size > 4 * @liars

// A node can't wait for the liars, who may be silent, and as many of those that it does hear may
// be lies. In a plane, the polygons that omit them only have to meet if it hears three times that
// many, and one more. That's the known bound when messages can be late (Mendes and Herlihy, 2013).
pub fn smallest_group(liars: Size) -> Int { 4 * liars + 1 }

// Returns none if the group is too small.
pub fn Group.of(size: Size, liars: Size) -> Group? {
  claim (result is none) == (size <= 4 * liars)
  claim if result is some(group) { group.size == size and group.liars == liars }

  if size < smallest_group(liars) { none } else { Group { size, liars } }
}

// The most nodes that anyone can count on hearing from.
pub fn Group.quorum(self) -> Int { @size - @liars }

test "each liar takes four more nodes" {
  (size, liars) = each((1, 0), (5, 1), (9, 2), (13, 3))
  expect Group.of(size, liars) is not none
  expect Group.of(size - 1, liars) is none
}
