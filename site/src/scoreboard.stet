import ./game { turn_count }
import ./session
import ./shelves { Player }
import ./theater

pub view Scoreboard() {
  is_dream = theater.dream is not none

  <section
    class="scoreboard"
    id="scores"
    class.dreamed={is_dream}
    aria-label={if is_dream { "Scores in the dream" } else { "Scores" }}
  >
    for player in Player.all { <Household player={player}/> }
  </section>
}

view Household(player: Player) {
  score = session.shelves.score(player)
  turns_left = turn_count / 2 - session.turns_taken.count(turn => turn.player == player)
  is_to_move = session.phase is :choosing | :rummaging and session.game.player_to_move() == player

  <div class="household {player.name}" class.to-move={is_to_move}>
    <b>{session.name_of(player)}</b>
    <span class="score" key={score}>"♥{score}"</span>
    <small>"{turns_left.with_noun("turn", "turns")} left"</small>
  </div>
}
