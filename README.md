# eventmask
An event loop whose critical sections can mask kinds of event, and then restore the earlier mask with a token.
