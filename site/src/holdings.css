.holdings a { padding: 0.3rem 0.55rem; text-decoration: none }
