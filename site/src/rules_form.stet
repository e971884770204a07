// The form in which the secretary enters the house's rules.
import editing { Draft }
import router
import text_search
import widgets/combobox { MultiSelect }
import ../../share/house_rules { Narrowing, Quorum, Round, Rules }
import ../../share/majority { Basis, Majority }
import ../../src/preparing
import ../../src/roll { Entry }
import ./layout { Field, Shell }

view RulesForm() at "/rules/edit" in Shell {
  live setup = await Server.preparing.setup()
  live monks = await Server.roll.list()
  var draft = Draft.of(@setup)

  <title>"Enter the rules"</title>
  <hgroup><h1>"Enter the rules"</h1><p>"They can be changed until you freeze them."</p></hgroup>
  <form
    class="rules-form"
    edits={edit @draft}
    key={0}
    on.submit={
      await Server.preparing.save(form)
      router.push("/")
    }
  >
    <section>
      <h2>"The election"</h2>
      <div class="stack">
        <div class="pair">
          <Field label="House" value={edit @draft.house} required/>
          <Field label="Day of the election" type="date" value={edit @draft.day} required/>
        </div>
        <ElectorsField id="tellers" label="Tellers" monks={@monks} ids={edit @draft.tellers}>
          "Name at least two electors. Any two of them can confirm a count."
        </ElectorsField>
        <ElectorsField
          id="before-tellers"
          label="Voting before the tellers"
          monks={@monks}
          ids={edit @draft.before_tellers}
        >
          "Name any elector who has no account. Two tellers will carry the ballot to him."
        </ElectorsField>
      </div>
    </section>
    <section><h2>"Who may be chosen"</h2><EligibilityFields rules={edit @draft.rules}/></section>
    <section><h2>"The scrutinies"</h2><RoundFields rules={edit @draft.rules}/></section>
    <section><h2>"Voting and counting"</h2><CountingFields rules={edit @draft.rules}/></section>
    <footer>
      <button type="button" on.click={router.push("/")}>"Cancel"</button>
      <button class="primary">"Save the rules"</button>
    </footer>
  </form>
}

view ElectorsField(
  id: Literal,
  label: Str,
  monks: List<Entry>,
  edit ids: Draft<List<Text>>,
  children: view(),
) {
  var search = ""
  live electors = monks
    .filter(monk => monk.particulars.standing is :elector)
    .map(monk => combobox.Option { value: monk.id, label: monk.particulars.name })
  live chosen = @electors.filter(elector => (@ids.value() else []).has(elector.value))

  <div class="labeled">
    <label for={id}>{label}</label>
    <MultiSelect
      id={id}
      chosen={@chosen}
      options={@electors.filter(elector => text_search.contains(elector.label, @search))}
      on.search={@search = value}
      on.change={@ids.set(value.map(option => option.value))}
    />
    <small class="muted">children()</small>
  </div>
}

view EligibilityFields(edit rules: Draft<Rules>) {
  <div class="stack">
    <div class="pair">
      <Field label="Minimum age" inputmode="numeric" value={edit @rules.least_age} required/>
      <Field
        label="Minimum years professed"
        inputmode="numeric"
        value={edit @rules.least_years_professed}
        required
      />
    </div>
    <label>
      <input type="checkbox" checked={edit @rules.priests_only}/> "He has to be a priest"
    </label>
    <label>
      <input type="checkbox" checked={edit @rules.other_houses}/> "He may be of another house"
    </label>
  </div>
}

view RoundFields(edit rules: Draft<Rules>) {
  live count = @rules.rounds.size

  fn follow_canon_119() {
    @rules.rounds.set(house_rules.canon_119)
    @rules.basis.set(:ballots)
    @rules.quorum.set(:over_half)
    @rules.seniority.set(:age)
    @rules.finalists_vote.set(true)
  }

  <div class="stack">
    <div class="row">
      <span class="muted">"Start from"</span>
      <button
        type="button"
        class="small"
        on.click={@rules.rounds.set(house_rules.two_thirds_then_runoff)}
      >
        "Two thirds, then a runoff"
      </button>
      <button type="button" class="small" on.click={follow_canon_119()}>"Canon 119"</button>
    </div>
    for i, _ in @rules.rounds key i { <RoundRow number={i + 1} round={edit @rules.rounds[i]}/> }
    <div class="row">
      <button
        type="button"
        disabled={@count >= house_rules.most_rounds}
        on.click={@rules.rounds.push(Draft.of(@rules.rounds[@count - 1].value() else return))}
      >
        "Add a scrutiny"
      </button>
      <button type="button" disabled={@count <= 1} on.click={_ = @rules.rounds.pop()}>
        "Remove the last"
      </button>
      <small class="muted">"The last is repeated until someone is elected."</small>
    </div>
  </div>
}

view RoundRow(number: Int, edit round: Draft<Round>) {
  <div class="round-row">
    <span class="numeral">"{number}"</span>
    <select aria-label="Majority in scrutiny {number}" value={edit @round.majority}>
      for choice in Majority.all { <option value={choice.name}>{choice.label}</option> }
    </select>
    // The first has no scrutiny before it to narrow by.
    <select
      aria-label="Names in scrutiny {number}"
      value={edit @round.narrowing}
      disabled={number == 1}
    >
      for choice in Narrowing.all { <option value={choice.name}>{choice.label}</option> }
    </select>
  </div>
}

view CountingFields(edit rules: Draft<Rules>) {
  <div class="stack">
    <label>
      "A majority is a share of"
      <select value={edit @rules.basis}>
        for choice in Basis.all { <option value={choice.name}>{choice.label}</option> }
      </select>
    </label>
    <div class="pair">
      <label>
        "How many have to vote"
        <select value={edit @rules.quorum}>
          for choice in Quorum.all { <option value={choice.name}>{choice.label}</option> }
        </select>
      </label>
      <label>
        "Seniority goes by"
        <select value={edit @rules.seniority}>
          <option value="profession">"Profession"</option>
          <option value="age">"Age"</option>
        </select>
      </label>
    </div>
    <label>
      <input type="checkbox" checked={edit @rules.may_vote_for_self}/>
      "An elector may vote for himself"
    </label>
    <label>
      <input type="checkbox" checked={edit @rules.finalists_vote}/>
      "In a runoff between two, those two vote"
    </label>
  </div>
}
