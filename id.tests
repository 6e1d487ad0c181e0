expect make_id(9) < make_id(10)
expect "{make_id(9)}" == "#9"
