# bookmerge

Combines two bookmark collections into one, on a full terminal screen.
