// Where a manager picks the empty desks to offer. Its form reads them as `offered_ids`.
import text_search
import widgets/combobox { Option }
import ../../src/desks { ListedDesk }

// `desks` are those that can be offered. A pick that stops being one of them is left out.
pub view OfferPicker(desks: List<ListedDesk>) {
  var picked = Set<Text>()
  var search = ""
  live options =
    desks.map(it => Option { value: it.id, label: "{it.details.name}, {it.details.area}" })
  live chosen = @options.filter(it => @picked.has(it.value))
  live has_all = @chosen.size == @options.size

  fn pick(wanted: [Option]) { @picked = Set.of(wanted.map(it => copy it.value)) }

  <div class="offer-picker">
    <div class="row">
      <label for="offered">"Empty desks on offer"</label>
      <button
        type="button"
        class="link end"
        on.click={if @has_all { pick([]) } else { pick(@options) }}
      >
        if @has_all { "Offer none" } else { "Offer all {@options.size}" }
      </button>
    </div>
    <combobox.MultiSelect
      id="offered"
      name="offered_ids"
      placeholder={if @chosen.is_empty() { "None" }}
      chosen={@chosen}
      options={@options.filter(it => text_search.contains(it.label, @search))}
      on.search={@search = value}
      on.change={pick(value)}
    />
    <small class="muted">
      "People can rank these like occupied desks. The offer can't be changed once ranking is open."
    </small>
  </div>
}
