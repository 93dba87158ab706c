test "a room closes with its last client, and a second disconnect does nothing" {
  var state = Lobby {}, tx = Tx.for_test()
  ann = state.connect()
  state.run(edit tx, ann, :join("attic", "ann"))
  expect state.rooms.size() == 1

  state.disconnect(edit tx, ann)
  state.disconnect(edit tx, ann)
  expect state.rooms.is_empty() and state.clients.is_empty()
}

test "a client that reads nothing is dropped before its outbox passes the limit" {
  var state = Lobby {}, tx = Tx.for_test()
  ann = state.connect()
  state.tell(edit tx, ann, "x".repeat(max_outbox_size))
  state.tell(edit tx, ann, "one more\n")
  state.tell(edit tx, ann, "and another\n")

  outbox = state.take_outbox(ann)
  expect outbox.is_last
  expect outbox.text[max_outbox_size..] == "You fell too far behind.\n"
}
