test "a cause survives being packed" (cause: Cause) { expect cause_of(suspect(cause)) == cause }
