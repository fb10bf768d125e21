import ./game { turn_count }
import ./session
import ./shelves { Player }

pub view Scoreboard() {
  <section class="scoreboard" id="scores" aria-label="Scores">
    for player in Player.all { <Household player={player}/> }
  </section>
}

view Household(player: Player) {
  score = session.shelves.score(player)
  turns_left = turn_count / 2 - session.game.turns.count(turn => turn.player == player)
  is_to_move = session.phase is :choosing | :rummaging and session.game.player_to_move() == player

  <div class="household {player.name}" class.to-move={is_to_move}>
    <b>{session.name_of(player)}</b>
    <span class="score" key={score}>"♥{score}"</span>
    <small>"{turns_left.with_noun("turn", "turns")} left"</small>
  </div>
}
