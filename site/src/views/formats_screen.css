.successor { width: 13rem; max-width: 100%; }
