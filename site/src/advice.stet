// The suggestion for the tender on the desk, which is worked out off the page's own thread.
import worker
import ./desk
import ./rules/tender { Tender }
import ./search/suggestion { Suggestion, suggest }

var latest: (Tender, Suggestion)? = none

// It's none from the moment that the tender changes, so an outdated one is never offered.
pub live current: Suggestion? = if @latest is some((tender, found)) and tender == desk.tender {
  found
} else {
  none
}

task keep_current {
  restart on desk.tender

  tender = copy desk.tender
  found = await worker.run(() => suggest(tender)) else suggest(tender)
  @latest = (tender, found)
}
