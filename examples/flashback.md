I wake early. I fill the kettle.

<!-- slips: past -->

I crossed the yard that winter. I opened the gate. I waited. Nobody came.

<!-- slips: end -->

I pour the tea.
