// The board, with what follows from it at its side.
import ../hand
import ../rules/day { Audience }
import ../rules/moves
import ../rules/openings
import ../rules/wording
import ../store
import ./balances { Balances }
import ./board { Board }
import ./tell_list { TellList }
import ./tokens { AudienceIcon, PlayerToken }
import ./trouble { Trouble }

pub fn add_session() {
  session = moves.fresh_session(store.day) else return
  store.open_editor(:session(openings.good_place(store.plan, session) else session))
}

pub view TablesTab() {
  <div class="tables-tab">
    <div>
      <p id="board-help" class="hint">
        "Drag on a bare table to draw a session. Move one by dragging or with the arrow keys, and click it to edit."
      </p>
      <Board/>
      <Legend/>
    </div>
    <aside>
      <Trouble plan={hand.plan}/>
      <TellList plan={hand.plan}/>
      <Balances plan={hand.plan} before={hand.baseline.so_far()}/>
    </aside>
  </div>
}

view Legend() {
  <ul class="tokens legend" aria-label="Key">
    <PlayerToken name="New to the game" is_new={true}/>
    <PlayerToken name="Has played it" is_new={false}/>
    <li><span class="hatched"></span>"Teaching time"</li>
    for audience in Audience.all {
      <li><AudienceIcon audience={audience}/>{wording.audience_label(audience)}</li>
    }
  </ul>
}
