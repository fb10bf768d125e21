expect Str(of_cupboard(7)) == "?deal=7"

expect of_game(SavedGame { deal_number: 7, rival: :marge, moves: [2, 8, 17, 4] })
  == "?deal=7&with=marge&moves=Clyde,Ingrid,Stew,Edna"

expect of_game(SavedGame { deal_number: 12, rival: none, moves: [0] })
  == "?deal=12&with=friend&moves=Ada"
