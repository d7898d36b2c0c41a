# The Soap Film Border
A territory game for the terminal. SPEC.md describes it.

    stet build    # writes tmp/main
    tmp/main
