# The depot types in the route.
depot: begin
depot: insert bakery at end
depot: insert "blue stairs" at end
depot: insert well at end
depot: insert "fig tree" at end
depot: insert chapel at end
depot: commit

# Three carriers edit it at once.
ann: begin
bo: begin
cy: begin
ann: insert "red door" after "blue stairs"
bo: reverse well through chapel
cy: insert kiosk between bakery and "blue stairs"

bo: commit
relabel      # Every label changes, and no transaction minds.
cy: commit   # The bakery and the stairs are still neighbors.
ann: commit  # The stairs and the well aren't.
show
