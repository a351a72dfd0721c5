# stablegraph
An editable directed multigraph for Stet programs, with handles that survive edits.
