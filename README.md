# Fire Station Response Cards

An HTTP service that drafts and publishes the order in which fire stations cover each district.
