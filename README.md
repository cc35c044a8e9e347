# Keep the Freighter Level

A tramp shipping game, served over HTTP. SPEC.md describes it.
