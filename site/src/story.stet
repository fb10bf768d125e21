// Turns a chain of proposals into the beats of an episode.
import ./cupboard { Link }
import ./game { Turn }
import ./pieces { Id }
import ./shelves { Shelves }

pub type Scene =
  | arrives(newcomer: Id)
  | refuses(tub: Id, lid: Id, partner: Id)
  | proposes(lid: Id, tub: Id)
  | trades_up(tub: Id, jilted: Id, lid: Id)
  | turns_heads(tub: Id, favorite: Id, admirers: List<Id>)
  | walks_out(lid: Id, jilted: Id, tub: Id)
  | pairs(lid: Id, tub: Id, jilted: Id?)
  | stays_single(loner: Id)

// `shelves` is how things stand while the scene is on stage.
pub data Beat { scene: Scene, shelves: Shelves }

type Story { shelves: Shelves, beats: List<Beat> = [] }

pub fn beats_of(turn: Turn) -> List<Beat> {
  var story = Story { shelves: turn.on_arrival() }
  story.show(:arrives(turn.newcomer))

  var seeker = turn.newcomer, ex: Id? = none
  for link in turn.chain {
    match story.shelves.kind(seeker) {
      :lid => story.lid_finds_tub(link, ex)
      :tub => story.tub_attracts_lid(link)
    }

    seeker = link.jilted else return story.beats
    ex = link.found
  }

  if story.shelves.kind(seeker) == :lid { story.show_refusals(seeker, ex) }
  story.show(:stays_single(seeker))
  story.beats
}

fn Story.show(edit self, take scene: Scene) { @beats.push(Beat { scene, shelves: @shelves }) }

fn Story.lid_finds_tub(edit self, link: Link, ex: Id?) {
  (lid, tub) = (link.seeker, link.found)
  @show_refusals(lid, ex)
  @show(:proposes(lid, tub))
  @shelves.separate(tub)
  if link.jilted is some(jilted) { @show(:trades_up(tub, jilted, lid)) }
  @shelves.join(lid, tub)
  @show(:pairs(lid, tub, link.jilted))
}

// A dumped lid goes on from its ex, since the tubs above that one had all found someone better.
fn Story.show_refusals(edit self, lid: Id, ex: Id?) {
  for tub in @shelves.cast.ranking(lid) {
    if not @shelves.holds(tub) { continue }
    if ex is some(former) and not @shelves.cast.prefers(lid, former, tub) { continue }
    if @shelves.is_willing(tub, lid) { return }
    partner = @shelves.partners[tub] else panic("a single tub refuses nobody on its list")
    @show(:refuses(tub, lid, partner))
  }
}

fn Story.tub_attracts_lid(edit self, link: Link) {
  (tub, lid) = (link.seeker, link.found)
  admirers = @shelves.cast.ranking(tub).filter(id => @shelves.is_willing(id, tub))
  @show(:turns_heads(tub, lid, admirers))
  @shelves.separate(lid)
  if link.jilted is some(jilted) { @show(:walks_out(lid, jilted, tub)) }
  @show(:proposes(lid, tub))
  @shelves.join(lid, tub)
  @show(:pairs(lid, tub, link.jilted))
}
