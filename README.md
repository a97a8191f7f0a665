# Words Fitted to a Shape

A calligrapher's editor for the terminal, which flows wording into an oval, an arch or a diamond.
