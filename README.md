# readplan
Combines many small wanted ranges into the cheapest set of larger fetches, and maps the results back.
