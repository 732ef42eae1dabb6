p, small { display: block; margin: .25rem 0 0 }
