// Where a farmer pairs two customers on a side.
import router
import text_search
import time
import unicode
import widgets/combobox { Option, SearchableSelect }
import ../../share/billing { Prices }
import ../../share/cuts { Name, Note }
import ../../src/cut_list
import ../../src/farm
import ../../src/people { Person }
import ../../src/side { Details }
import ./layout { Field, Shell }
import ./prices_form { PriceFields }

view NewSideScreen() at "/sides/new" in Shell {
  live everyone = await Server.people.list()
  live sections = await Server.cut_list.sections()

  fn open(
    title: Name,
    butcher: Note,
    butcher_date: time.Date,
    first_id: Text,
    second_id: Text,
    prices: Prices?,
  ) {
    id = await Server.farm.open_side(
      Details { title, butcher, butcher_date },
      first_id,
      second_id,
      prices,
    )
    router.push("/sides/{id}")
  }

  <title>"Open a side"</title>
  <h1>"Open a side"</h1>
  if @sections.is_empty() {
    <p class="alert warning">
      <span>
        "There's nothing to rank yet. " <a href="/cut-list">"Write your cut list first."</a>
      </span>
    </p>
  }

  // allow(unchecked-edit): This only adds a side, and the people are just its choices.
  <form class="card short-form" on.submit={await open(form)}>
    <Field label="Name of the side" name="title" placeholder="Steer 214, left side" required/>
    <CustomerField label="First customer" name="first_id" everyone={@everyone}/>
    <CustomerField label="Second customer" name="second_id" everyone={@everyone}/>
    <small class="muted">
      "The sheet's first tie favors the first customer, and then they take turns. Someone missing? "
      <a href="/people">"Invite them."</a>
    </small>
    <Field label="Butcher date" name="butcher_date" type="date" required/>
    <Field label="Butcher (optional)" name="butcher"/>
    <PriceFields prices={none}/>
    <small class="muted">"Give all three prices, or leave them blank and set them later."</small>
    <footer>
      <button type="button" on.click={router.push("/")}>"Cancel"</button>
      <button class="primary">"Open this side"</button>
    </footer>
  </form>
}

// An address is its owner's, but anyone can choose any name. So each label starts with the address,
// and whoever has just the one that's typed comes first.
view CustomerField(label: Str, name: HtmlName, everyone: List<Person>) {
  var search = ""
  live options = everyone
    .filter(person => not person.is_disabled)
    .sorted_by(person => not unicode.equals_no_case(person.email, @search))
    .map(person => Option { value: person.id, label: "{person.email} ({person.name})" })
    .filter(option => text_search.contains(option.label, @search))

  <div>
    <label>
      {label}
      <SearchableSelect
        name={name}
        options={@options}
        mode={:auto_highlight}
        placeholder="Search by name or email"
        on.search={@search = value}
        required
      />
    </label>
  </div>
}
