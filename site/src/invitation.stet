// What someone sees who has been sent a game's link.
import ../../src/lobby { Invitation }
import ./computer_mark { ComputerMark }
import ./how_to_play { HowToPlay }
import ./tiles { Tiles }
import ./wording

pub view InvitationCard(game_id: Text, invitation: Invitation) {
  <title>"You're invited"</title>
  <main class="flow narrow">
    <div class="card stack centered">
      <h1>"{invitation.players.first() else "A friend"} invites you to play"</h1>
      <p class="muted">"The ladder starts from"</p>
      <Tiles word={invitation.start} size={:large}/>
      <p>
        "With "
        for seat, name in invitation.players key seat {
          {wording.separator(seat, invitation.players.size)}
          if invitation.are_computers[seat] {
            <span class="unbroken">"{name} " <ComputerMark/></span>
          } else {
            {name}
          }
        }
        ". {invitation.pace.label}."
      </p>
      if invitation.is_full {
        <p class="alert warning">"Every seat is taken."</p>
      } else {
        <button class="primary" on.click={await Server.lobby.join(game_id)}>"Take a seat"</button>
      }
    </div>
    <HowToPlay/>
  </main>
}
