.change-notice p { margin: .25rem 0 0 }
