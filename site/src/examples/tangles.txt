# Links that look wrong and aren't, and links that look right and aren't.
/attic/box/label -> ../note
/attic/note
/cellar/note
/hall/box -> ../attic/box
/hall/note
/hall/not-a-folder -> note/
/maze/entrance -> left
/maze/left -> right
/maze/right -> ../maze/left
/maze/spiral -> spiral/deeper
/mirrors/again -> .
/mirrors/prize
/mirrors/twice -> again/again/prize
