// Broadcasts of thousands of copies, followed by a filter. Copies that the filter can't tell apart
// should go through it together.

import random
import ruletables { Record, anything, one_of, rule_table }
import ./parts { apart, broadcast, each_value, filter, names }
import ./timing { examine, hits, measure, outputs }

fn spam() {
  senders = each_value("from", "x", 1_000)
  examine("spam", broadcast(2_000).then(filter("spam", senders)), 1_001, flat => {
    outputs(flat, [("from", "x7")]).is_empty()
      and outputs(flat, [("from", "ann")]).size == 2_000
      and hits(flat)["spam"] == List.filled(1_001, u64(2_000))
  })

  more = each_value("from", "x", 10_000)
  measure("more spam", broadcast(10_000).then(filter("spam", more)), 10_001)
}

// A broadcast's copies go by a few channels, in any order. A filter drops some senders on them all,
// and may close the first channel.
fn drawn_spam(seed: Int) {
  var rng = random.new(seed)
  channels = names("channel ", 1 + rng.below(4))
  copies = names("s", 5_000 + rng.below(10_000)).map(name => {
    Record.of([("to", name), ("channel", channels[rng.below(channels.size)])])
  })

  senders = apart(edit rng, "from", 5_000 + rng.below(10_000))
  closed = each_value("channel", "channel ", rng.below(2))
  all = rule_table("all", [anything().fan_out(copies)])
  measure("{copies.size} copies", all.then(filter("spam", senders + closed)), senders.size + 1)
}

fn mutes() {
  muted = List.filled_by(10_000, n => one_of("to", ["s{n}"]).one_of("topic", ["t{n % 20}"]))
  examine("mutes", broadcast(10_000).then(filter("mutes", muted)), 21, flat => {
    outputs(flat, [("topic", "t3")]).size == 9_500
      and outputs(flat, [("topic", "news")]).size == 10_000
      and hits(flat)["mutes"][10_000] == 200_000
  })
}

// Each subscriber to a broadcast mutes one of a few topics.
fn drawn_mutes(seed: Int) {
  var rng = random.new(seed)
  topics = apart(edit rng, "topic", 5 + rng.below(20))
  subscribers = names("s", 15_000 + rng.below(5_000))
  muted = subscribers.map(name => topics[rng.below(topics.size)].one_of("to", [name]))
  arrangement = broadcast(subscribers.size).then(filter("mutes", muted))
  measure("mutes of {topics.size} topics", arrangement, topics.size + 1)
}

fn main() {
  spam()
  mutes()

  for seed in 20..24 { drawn_spam(seed) }
  for seed in 4..8 { drawn_mutes(seed) }
}
