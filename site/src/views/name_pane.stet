// The middle of the page: a lookup, and the name that it's about.
import ../focus
import ../state
import ./branch_card { BranchCard }
import ./lookup_bar { LookupBar }
import ./sample_guide { SampleGuide }
import ./trace_view { Traces }

pub view NamePane() {
  query = focus.query else return

  <section class="name-pane" aria-label="Lookup">
    if state.is_sample { <SampleGuide/> }
    <LookupBar query={query}/>
    <Traces query={query}/>
    <BranchCard name={query.name}/>
  </section>
}
