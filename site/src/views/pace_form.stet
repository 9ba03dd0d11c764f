// Where a planner says how fast the factory works.
import ../rules/schedule { Pace, SocksADay }
import ../state

pub view PaceForm(saved: Pace) {
  var pace = saved

  <section>
    <header class="section-heading">
      <h2>"Socks a day"</h2>
      <p>"These say how long a lot takes at each stage, and so whether it can catch a bath."</p>
    </header>
    <form class="panel" on.submit={state.make(:set_pace(@pace), "Saved the factory's pace.")}>
      <PaceField label="Knitting" socks={edit @pace.knitting}/>
      <PaceField label="Toe closing" socks={edit @pace.toe_closing}/>
      <PaceField label="Boarding" socks={edit @pace.boarding}/>
      <PaceField label="Pairing" socks={edit @pace.pairing}/>
      <label>
        "Knitting lines"
        <input class="lines" inputmode="numeric" placeholder="No limit" value={edit @pace.lines}/>
      </label>
      <button class="primary" disabled={@pace == saved}>"Save pace"</button>
      <small class="refusal danger">"Enter 1 to 99 whole lines, or leave that blank."</small>
      <small>
        "A stage takes whole days, from Monday to Friday, and a bath takes one. "
        "The knitting pace is one line's. Lots wait for a line, but don't queue at later stages."
      </small>
    </form>
  </section>
}

view PaceField(label: Str, edit socks: SocksADay) {
  <label>{label}<input inputmode="numeric" required value={edit @socks}/></label>
}
