// What a test gets by saying `with session`: a simulated network, an empty exchange, and a record
// of what each peer hears. tests/peers.tests runs sessions on these.
import fake_net

// What the peers have been sent, in the order that they read it.
pub shared type Transcript {
  heard: List<(Text, Message)> = [],
  rang: List<(Text, Offer)> = [],  // kept apart, since they're checked at every step of a flood
}

pub shared port Peers = Transcript { record, offers, told }

fn Transcript.record(edit self, peer: Str, incoming: Message) {
  @heard.push((peer, incoming))
  if incoming is :offer(offer) { @rang.push((peer, offer)) }
}

fn Transcript.offers(self) -> List<(Text, Offer)> { @rang }

fn Transcript.told(self, name: Str) -> List<Message> {
  @heard.filter(((peer, _)) => peer == name).map(((_, incoming)) => incoming)
}

with fake_net, Exchange = exchange.new(), Peers = Transcript {}
