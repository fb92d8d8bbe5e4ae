part of contents

spec fn messages_in(groups: [Group]) -> Int { groups.sum(group => group.messages * group.filters) }
