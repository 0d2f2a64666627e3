# Lunch Out of the Ovens

Shares a central kitchen's ovens among trays with compatible needs. So far it reads and checks a
kitchen file, such as examples/small.json.
