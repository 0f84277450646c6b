type Sender = Address where it <= 4

test "the senders whose last batches were the latest are remembered" (
  batches: List<(Sender, Position)>,
) {
  count = each(1, 2, 4)
  var senders = Senders.new(count), model = List<(Address, Position)>()
  for index, (sender, reached) in batches {
    senders.remember(index * 1s, sender, reached)
    model.retain(((other, _)) => other != sender)
    model.push((sender, reached))
    for address in 0..=4 {
      latest = model.last_items(count).first_where(((other, _)) => other == address)
      expect senders.reached(Address(address)) == latest.map(pair => pair.1)
    }
  }
}

test "a thousand senders are remembered, and the next takes the oldest one's place" {
  var senders = Senders.new(1_000)
  for sender in 0..=1_000 {
    senders.remember(sender * 1s, Address(sender), Position { epoch: true })
  }

  for sender in 0..=1_000 {
    expect (senders.reached(Address(sender)) is none) == (sender == 0)
  }
}
