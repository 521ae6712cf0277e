// Where an afternoon falls in its term. Afternoons, terms and a term's days all count from 0.

pub const afternoons_per_term = 8

pub fn term_index(afternoon: Size) -> Size { afternoon / afternoons_per_term }

pub fn day_in_term(afternoon: Size) -> Size { afternoon % afternoons_per_term }

pub fn first_in_term(afternoon: Size) -> Size { afternoon - day_in_term(afternoon) }

pub fn last_in_term(afternoon: Size) -> Int { first_in_term(afternoon) + afternoons_per_term - 1 }
