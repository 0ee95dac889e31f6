# tripclaim

A form for a travel expense claim, which fills the terminal.
