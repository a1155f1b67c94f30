# What Was Known Then

Builds a table of past delivery predictions from two history services, giving each row only the
facts that had arrived by its own moment.
