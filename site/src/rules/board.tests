import ./places { all_nodes }

test "on each board, a pointer that's nearer one string than the next finds it, at each node" {
  board = Board.all[each(0..3)]
  for node in all_nodes {
    x = board.x(node.position())
    gap = board.y(2, x) - board.y(1, x)
    for string in 1..=string_count {
      for aside in [-0.49, 0.0, 0.49] {
        expect board.aim(x, board.y(string, x) + aside * gap, :mouse)
          == Aim { string, position: node.position(), pointer: :mouse }
      }
    }
  }
}

test "each board has room for the whole string, and for the keys beyond its bridge" {
  for board in Board.all {
    expect board.x(string_length) >= 20.0 and board.x(0) <= board.length - 70.0
  }
}

test "a pointer that's dragged off the board stays at its edge" {
  for board in Board.all {
    expect board.aim(-5000.0, -5000.0, :finger)
      == Aim { string: 1, position: 84_000, pointer: :finger }
    expect board.aim(5000.0, 5000.0, :finger) == Aim { string: 7, position: 1, pointer: :finger }
  }
}
