# Landing Pages Worth Having

An HTTP service that decides which hotel searches deserve a published page. See SPEC.md.
