// The coins, and the kind of conversation that each one will pay for.
import random { Rng }

pub table Coin | seconds: Int {
  copper       | 10
  silver       | 15
  brass        | 20
}

pub fn Coin.ms(self) -> Int { @seconds * 1000 }

pub table Activity | title: Str  | phrase: Str {
  gossip           | "Gossip"    | "gossip"
  questions        | "Questions" | "tricky questions"
  silence          | "Silence"   | "silence"
}

// A coin pays for one activity alone, so a misjudged coin can be blamed on that activity.
pub data Turn { coin: Coin, activity: Activity }

// Deals the turns of one call, in rounds that have each activity once. Every activity gets every
// size of coin, since otherwise a habit of misjudging long coins would look like its doing.
pub fn deal(edit rng: Rng) -> List<Turn> {
  coins = rng.sample(Coin.all, Coin.all.size)
  var turns = List<Turn>()
  for round in 0..coins.size {
    for activity in round_after(turns.last()?.activity, edit rng) {
      turns.push(Turn { coin: coins[(round + Int(activity)) % coins.size], activity })
    }
  }

  turns
}

// The activities in a random order that doesn't begin with the one that has just ended.
fn round_after(previous: Activity?, edit rng: Rng) -> List<Activity> {
  var order = rng.sample(Activity.all, Activity.all.size)
  if order.first() == previous { order.reverse() }
  order
}
