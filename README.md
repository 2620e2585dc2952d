# Attributes From Listing Titles

An HTTP service that turns Turkish marketplace titles into structured listings. SPEC.md describes it.
