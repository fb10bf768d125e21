// Turns a chain of proposals into the beats of an episode.
import ./cupboard { Step, are_proper_couples, is_fair_step, next_seeker, played_out, with_step }
import ./game { Turn }
import ./pieces { Cast, Id }
import ./shelves { Shelves }

pub type Scene =
  | arrives(newcomer: Id)
  | refuses(tub: Id, lid: Id, partner: Id)
  | proposes(lid: Id, tub: Id)
  | trades_up(tub: Id, jilted: Id, lid: Id)
  | turns_heads(tub: Id, favorite: Id, admirers: List<Id>)
  | walks_out(lid: Id, jilted: Id, tub: Id)
  | pairs(lid: Id, tub: Id, jilted: Id?)
  | stays_single(loner: Id)

// `shelves` is how things stand while the scene is on stage.
pub data Beat { scene: Scene, shelves: Shelves }

type Story { shelves: Shelves, beats: List<Beat> = [] }
  claim every beat in @beats { is_honest(beat.scene, beat.shelves) }

// Nobody on stage has two partners, and what the scene says is true of the rankings.
spec fn is_honest(scene: Scene, shelves: Shelves) -> Bool {
  are_proper_couples(shelves) and match scene {
    :arrives(newcomer) => shelves.holds(newcomer) and shelves.partners[newcomer] is none
    :refuses(tub, lid, partner) =>
      shelves.partners[tub] == partner and shelves.cast.prefers(tub, partner, lid)
    :proposes(lid, tub) => shelves.partners[lid] is none and shelves.is_willing(tub, lid)
    :trades_up(judge, jilted, better) | :walks_out(judge, jilted, better) =>
      shelves.cast.prefers(judge, better, jilted)
    :turns_heads(tub, favorite, _) => shelves.is_willing(favorite, tub)
    :pairs(lid, tub, _) => shelves.kind(lid) == :lid and shelves.partners[tub] == lid
    :stays_single(loner) => shelves.partners[loner] is none
      and every id: Id { not shelves.is_willing(id, loner) }
  }
}

// Who gets together, and who is left for it, as the audience sees it or as a chain has it.
type News = breakup(leaver: Id, jilted: Id, better: Id) | couple(lid: Id, tub: Id, jilted: Id?)

spec fn news_in(scene: Scene) -> [News] {
  match scene {
    :trades_up(leaver, jilted, better) | :walks_out(leaver, jilted, better) => [
      :breakup(leaver, jilted, better),
    ]
    :pairs(lid, tub, jilted) => [:couple(lid, tub, jilted)]
    else => []
  }
}

spec fn news_shown(beats: [Beat]) -> [News] { beats.flat_map(beat => news_in(beat.scene)) }

spec fn news_of(step: Step, cast: Cast) -> [News] {
  Step { seeker, found, jilted } = step
  couple: News = if cast.pieces[seeker].kind == :lid {
    :couple(seeker, found, jilted)
  } else {
    :couple(found, seeker, jilted)
  }

  breakup_in(step) + [couple]
}

spec fn breakup_in(step: Step) -> [News] {
  if step.jilted is some(jilted) { [:breakup(step.found, jilted, step.seeker)] } else { [] }
}

pub fn beats_of(turn: Turn) -> List<Beat> {
  claim result.last() is some(last) and identical(last.shelves, turn.after)
  claim every beat in result { is_honest(beat.scene, beat.shelves) }
  claim never panics

  // It shows every breakup and new couple of the chain, in order, and invents none.
  claim news_shown(result) == turn.chain.flat_map(step => news_of(step, turn.before.cast))

  // Only the last step can have a happy ending, so the early return below leaves none out.
  prove every at in 0..turn.chain.size - 1 { turn.chain[at].jilted is not none }

  var story = Story { shelves: turn.on_arrival() }
  story.show(:arrives(turn.newcomer))

  var seeker = turn.newcomer, ex: Id? = none
  for at, step in turn.chain {
    invariant identical(story.shelves, played_out(turn.on_arrival(), turn.chain[..at]))
    invariant seeker == next_seeker(turn.newcomer, turn.chain[..at])
    invariant news_shown(story.beats)
      == turn.chain[..at].flat_map(it => news_of(it, turn.before.cast))

    match story.shelves.kind(seeker) {
      :lid => story.lid_finds_tub(step, ex)
      :tub => story.tub_attracts_lid(step)
    }

    seeker = step.jilted else return story.beats
    ex = step.found
  }

  if story.shelves.kind(seeker) == :lid { story.show_refusals(seeker, ex) }
  story.show(:stays_single(seeker))
  story.beats
}

fn Story.show(edit self, take scene: Scene) {
  proved require is_honest(scene, @shelves)
  claim identical(@shelves, old @shelves)
  claim @beats.last() is some(last) and identical(last.shelves, @shelves)
  claim news_shown(@beats) == news_shown(old @beats) + news_in(scene)

  @beats.push(Beat { scene, shelves: @shelves })
}

fn Story.lid_finds_tub(edit self, step: Step, ex: Id?) {
  proved require is_fair_step(@shelves, step) and @shelves.kind(step.seeker) == :lid
  claim identical(@shelves, with_step(old @shelves, step))
  claim @beats.last() is some(last) and identical(last.shelves, @shelves)
  claim news_shown(@beats) == news_shown(old @beats) + news_of(step, @shelves.cast)

  (lid, tub) = (step.seeker, step.found)
  @show_refusals(lid, ex)
  @show(:proposes(lid, tub))
  @shelves.separate(tub)
  if step.jilted is some(jilted) { @show(:trades_up(tub, jilted, lid)) }
  @shelves.join(lid, tub)
  @show(:pairs(lid, tub, step.jilted))
}

// A dumped lid goes on from its ex, since the tubs above that one had all found someone better.
fn Story.show_refusals(edit self, lid: Id, ex: Id?) {
  proved require are_proper_couples(@shelves) and @shelves.partners[lid] is none
  claim identical(@shelves, old @shelves)
  claim news_shown(@beats) == news_shown(old @beats)

  for tub in @shelves.cast.ranking(lid) {
    if not @shelves.holds(tub) { continue }
    if ex is some(former) and not @shelves.cast.prefers(lid, former, tub) { continue }
    if @shelves.is_willing(tub, lid) { return }
    partner = @shelves.partners[tub] else panic("a single tub refuses nobody on its list")
    @show(:refuses(tub, lid, partner))
  }
}

fn Story.tub_attracts_lid(edit self, step: Step) {
  proved require is_fair_step(@shelves, step) and @shelves.kind(step.seeker) == :tub
  claim identical(@shelves, with_step(old @shelves, step))
  claim @beats.last() is some(last) and identical(last.shelves, @shelves)
  claim news_shown(@beats) == news_shown(old @beats) + news_of(step, @shelves.cast)

  (tub, lid) = (step.seeker, step.found)
  admirers = @shelves.cast.ranking(tub).filter(id => @shelves.is_willing(id, tub))
  @show(:turns_heads(tub, lid, admirers))
  @shelves.separate(lid)
  if step.jilted is some(jilted) { @show(:walks_out(lid, jilted, tub)) }
  @show(:proposes(lid, tub))
  @shelves.join(lid, tub)
  @show(:pairs(lid, tub, step.jilted))
}
