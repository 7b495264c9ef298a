import ./cards { Card }

fn main() {
  for card in Card.all { Console.print("{card.name.pad_end(9)} {card.summary()}") }
}
