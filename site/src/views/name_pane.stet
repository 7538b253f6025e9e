// The middle of the page: a lookup, and the name that it's about.
import ../focus
import ./branch_card { BranchCard }
import ./lookup_bar { LookupBar }
import ./trace_view { Traces }

pub view NamePane() {
  query = focus.query else return

  <section class="name-pane" id="lookup-pane" aria-label="Lookup">
    <LookupBar query={query}/>
    <Traces query={query}/>
    <BranchCard name={query.name}/>
  </section>
}
