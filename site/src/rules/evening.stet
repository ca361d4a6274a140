// An evening's conversation: the calls that the saucer has yet to make, and the exchanges that will
// go into the fanfare.
import ./band { Band, knows_all }
import ./call { Call, Exchange, counts }
import ./songbook { Songbook }
import ./word { Pair, Word }

// Each exchange lights one of the saucer's lamps, so this is also the longest that a fanfare gets.
pub const lamp_count = 12

// Who a pair belongs to. Which band plays it is a separate matter.
pub type Side = saucer | player

pub fn Side.other(self) -> Side {
  if self == :saucer { :player } else { :saucer }
}

pub data Turn { leader: Side, exchange: Exchange }

pub fn Turn.pair_of(self, side: Side) -> Pair {
  if side == @leader { @exchange.call } else { @exchange.answer }
}

pub type Evening {
  pub readonly band: Band,              // The one that's playing now.
  pub readonly called_in_after: Size?,  // How many lamps were lit when the big band was called in.
  pub readonly calls: List<Pair>,
  pub readonly turns: List<Turn>,
  pub readonly dealt: ProofOnly<List<Pair>>,  // The calls that it began with.
}
  claim @calls.size + @turns.size <= lamp_count
  // Each exchange uses only the steps of the band that was playing at the time.
  claim every at, turn in @turns {
    turn.exchange.band == (if at < (@called_in_after else 0) { Band.village } else { @band })
      and knows_all(turn.exchange.band, turn.exchange.recipe)
  }
  // A big band that's called in stays, and the saucer makes no calls to it.
  claim if @called_in_after is some(lit) {
    @band == :big
      and @calls.is_empty()
      and lit <= @turns.size
      and every at in lit..@turns.size { @turns[at].leader == :player }
  }
  // A call lights only one lamp: it's in just one turn, and then it isn't waiting any more.
  claim are_different(@turns.map(turn => turn.exchange.call) + @calls)
  // A lead changes its word, and comes only once the saucer has no calls left.
  claim every turn in @turns {
    if turn.leader == :player {
      turn.exchange.call.first != turn.exchange.call.second and @calls.is_empty()
    }
  }
  // The saucer makes its calls in the order that they were dealt, and those that wait are the last.
  claim are_different(@dealt)
  claim @calls.size <= @dealt.size and @calls == @dealt[@dealt.size - @calls.size..]
  claim every later, turn in @turns {
    if turn.leader == :saucer {
      round_of(turn, @dealt) < @dealt.size - @calls.size and every earlier in 0..later {
        @turns[earlier].leader == :saucer
          and round_of(@turns[earlier], @dealt) < round_of(turn, @dealt)
      }
    }
  }

pub spec fn round_of(turn: Turn, dealt: [Pair]) -> Int {
  dealt.find(turn.exchange.call) else dealt.size
}

pub spec fn are_different(calls: [Pair]) -> Bool {
  every later in 0..calls.size {
    every earlier in 0..later { calls[earlier] != calls[later] }
  }
}

pub type Refusal = out_of_turn | lamps_full | unchanged | repeated

pub fn Evening.new(band: Band, calls: [Pair]) -> Evening {
  require calls.size <= lamp_count
  proved require are_different(calls)
  claim result.band == band and result.called_in_after is none
  claim result.calls == calls and result.dealt == calls and result.turns.is_empty()

  Evening { band, called_in_after: none, calls, turns: [], dealt: proof_only(calls) }
}

// The band that began the evening, and whose calls were dealt.
pub fn Evening.first_band(self) -> Band {
  if @called_in_after is none { @band } else { :village }
}

// The saucer leads until it runs out of calls.
pub fn Evening.leader(self) -> Side {
  if @calls.is_empty() { :player } else { :saucer }
}

pub fn Evening.is_full(self) -> Bool { @turns.size == lamp_count }

// The player answers the call that's waiting. If that fails, the call goes on waiting.
pub fn Evening.answer(edit self, answer: Pair, book: Songbook) -> Exchange {
  spec before = old self
  claim succeeds == (before.calls.size > 0 and counts(answer, before.calls[0], before.band, book))
  claim @band == before.band and @called_in_after == before.called_in_after
  claim if fails { identical(self, before) }
  claim if succeeds {
    result.call == before.calls[0]
      and result.answer == answer
      and result.has_clearest_recipe(book)
      and @calls == before.calls[1..]
      and @turns == before.turns + [Turn { leader: :saucer, exchange: result }]
  }

  // The reason that's given for a miss is true.
  claim if fails :echo { answer == before.calls[0] }
  claim if fails :unlisted(stranger) {
    not book.words.has(stranger) and (stranger == answer.first or stranger == answer.second)
  }

  claim if fails :different_change { answer != before.calls[0] and book.lists(answer) }

  waiting = @calls.first() else fail Refusal.out_of_turn
  exchange = Call(waiting, @band).judge(answer, book)
  _ = @calls.remove(0)
  @turns.push(Turn { leader: :saucer, exchange })
  exchange
}

// The player lets some calls go by, and they add nothing to the fanfare.
pub fn Evening.pass(edit self, count: Size) {
  require count <= @calls.size
  claim @calls == (old @calls)[count..] and @turns == old @turns
  claim @band == old @band and @called_in_after == old @called_in_after

  @calls.remove_range(0, count)
}

// The rule for a lead. It's the player's turn, a lamp is dark, and the pair is a change that's new.
pub spec fn Evening.welcomes(self, lead: Pair) -> Bool {
  @calls.size == 0
    and @turns.size < lamp_count
    and lead.first != lead.second
    and every turn in @turns { turn.exchange.call != lead }
}

// Why the player can't lead with this pair now, if it can't.
pub fn Evening.objection_to(self, lead: Pair) -> Refusal? {
  claim (result is none) == @welcomes(lead)
  claim match result {
    some(:out_of_turn) => @calls.size > 0
    some(:lamps_full) => @turns.size == lamp_count
    some(:unchanged) => lead.first == lead.second
    some(:repeated) => any turn in @turns { turn.exchange.call == lead }
    none => true
  }

  if not @calls.is_empty() { return :out_of_turn }
  if @is_full() { return :lamps_full }
  if lead.first == lead.second { return :unchanged }
  if @turns.any(turn => turn.exchange.call == lead) { return :repeated }
  none
}

// Adds a lead of the player's that the saucer has imitated.
pub fn Evening.add_lead(edit self, exchange: Exchange) {
  require exchange.band == @band
  claim @band == old @band and @called_in_after == old @called_in_after
  claim succeeds == (old self).welcomes(exchange.call)
  claim if fails { identical(self, old self) }
  claim if succeeds {
    @calls == old @calls and @turns == old @turns + [Turn { leader: :player, exchange }]
  }

  if @objection_to(exchange.call) is some(refusal) { fail refusal }
  @turns.push(Turn { leader: :player, exchange })
}

// The big band takes over from the village band, for the leads that are still to come.
pub fn Evening.call_in_big_band(edit self) {
  require @band == :village, @calls.is_empty()
  claim @band == :big and @called_in_after == @turns.size

  // It costs no lamp, changes no exchange and brings no new calls.
  claim @turns == old @turns and @calls.is_empty() and @dealt == old @dealt

  @band = :big
  @called_in_after = @turns.size
}

pub fn Evening.words_heard(self) -> List<Word> {
  @turns.flat_map(turn => {
    (call, answer) = (turn.exchange.call, turn.exchange.answer)
    [call.first, call.second, answer.first, answer.second]
  })
}
